.house { border-radius: var(--radius); background: radial-gradient(at 50% 30%, #2b2524, #171313) }

.preview {
  --ground: var(--swell-paper);
  display: block;
  padding: 0;
  overflow: hidden;
  border-radius: 4px;
  box-shadow: 0 1px 2px #0004, 0 4px 14px #0002;
}

.preview :global(.paper) { max-height: 14rem }

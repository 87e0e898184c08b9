.house { border-radius: var(--radius); background: radial-gradient(at 50% 30%, #2b2524, #171313) }

.preview {
  --ground: var(--swell-paper);
  display: block;
  padding: 0;
  overflow: hidden;
  border-radius: 4px;
  box-shadow: 0 1px 2px #0004, 0 4px 14px #0002;
}

.preview :global(.paper) { max-height: 14rem }

.kinds { --ground: transparent; display: flex; flex-wrap: wrap; margin-block: -0.4rem }
.kinds button { flex: 1 0 auto; flex-direction: column; gap: 0.2rem; height: auto; padding: 0.4rem 0.2rem; font-size: 0.72rem }
.kinds svg { width: 2.3rem; height: 1.4rem }

@media (max-width: 1200px) {
  .kinds { display: grid; grid-template-columns: repeat(9, 1fr) }
}

@media (max-width: 600px) {
  .kinds { grid-template-columns: repeat(6, 1fr) }
}

/* The sheet is as large as it can be while all of it is in the window. */
.desk {
  --ground: var(--swell-paper);
  width: min(100%, max(100dvh - 9.5rem, 24rem) * var(--shape));
  justify-self: center;
  border-radius: 4px;
  box-shadow: 0 1px 2px #0003, 0 8px 28px #0002;
}

.raised { filter: drop-shadow(0.35px 0.45px 0.3px #6b552e99) }

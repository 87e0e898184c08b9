.sheets { grid-template-columns: repeat(auto-fit, minmax(min(100%, 24rem), 1fr)) }
.whole-row { grid-column: 1 / -1 }
.whole-row h2 { margin: 0 0 0.6rem; font-size: 1.2rem }
.whole-row :global(td.braille) { font-size: 1.5rem; line-height: 1 }
.whole-row :global(td.wording) { white-space: normal; overflow-wrap: anywhere }

figure { margin: 0 }
figure :global(.paper) { box-shadow: 0 1px 2px #0004, 0 6px 20px #0002 }
figcaption { display: flex; align-items: center; justify-content: space-between; margin-top: 0.4rem }

.instructions { display: grid; gap: 0.5rem; margin: 0; padding-left: 1.2rem; font-size: 0.9rem }

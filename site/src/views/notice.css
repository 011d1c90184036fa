/* It keeps its room while it's empty, so that no button moves as it comes and goes. */
.notice { min-height: 2lh; margin: -0.5rem 0 0.25rem; color: var(--clear); font-size: 0.85rem; line-height: 1.25 }

/* There's room beside the tabs. */
@media (width >= 48rem) {
  .notice { position: absolute; inset: auto 0 calc(100% + 1.5rem) 24rem; min-height: 0; margin: 0; text-align: end }
}

.paper {
  display: grid;
  gap: 1.75rem;
  padding: clamp(1.25rem, 4vw, 3rem);
  border: 1px solid var(--border);
  border-top: 4px solid var(--primary);
  background: light-dark(#fffdf8, var(--card));
  box-shadow: 0 8px 24px -14px rgb(0 0 0 / .3);
  font-family: var(--font-heading);
  font-size: 1.05rem;
  overflow-wrap: anywhere;
}
.paper p { margin: 0 }
.paper h1 { margin: 0; font-size: 1.4rem; text-align: center }
.paper :global(.badge) { margin-top: .4rem; font-family: var(--font-sans) }
.court { text-align: center; letter-spacing: .12em; text-transform: uppercase; font-size: .9rem }
.caption {
  display: grid;
  grid-template-columns: 1fr fit-content(50%);
  align-items: center;
  border-block: 3px double var(--border);
}
.caption > p { padding: 1rem 1rem 1rem 0; font-style: italic }
.caption > div { padding: 1rem 0 1rem 1rem; border-left: 1px solid var(--border) }
.text { white-space: pre-wrap; line-height: 1.7 }
.signature {
  justify-self: end;
  min-width: 45%;
  padding-top: .5rem;
  border-top: 1px solid var(--border);
}
.sealed {
  display: grid;
  gap: .6rem;
  justify-items: center;
  padding-block: 2.5rem;
  text-align: center;
}
.sealed :global(svg) { width: 2.5rem; height: 2.5rem; color: var(--primary-text) }

/* A printed copy may go to a party, so it leaves out titles that its printer can see on screen. */
@media print { .screen-only { display: none } }
@media not print { .print-only { display: none } }

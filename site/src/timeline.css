@media (min-width: 48rem) {
  .timeline { display: grid; grid-template-columns: fit-content(14rem) minmax(0, 1fr); gap: 0 }
}
.timeline p { margin: 0 0 .4rem }
.name, .track { padding-block: .5rem; border-top: 1px solid var(--border); align-content: center }
.name { padding-right: 1.5rem; overflow-wrap: anywhere }
.axis, .track { position: relative }
.track { display: grid; grid-template-columns: 100%; gap: .25rem }
.track small { padding-left: .5rem }
.today { position: absolute; inset-block: -1px 0; border-left: 2px solid var(--brass) }
.today-label { position: absolute; translate: -50%; font-size: .8rem }
.ends { grid-column: 2; display: flex; justify-content: space-between }

.bar {
  position: relative;
  min-width: 3px;
  border-radius: 4px;
  font-size: .8rem;
  line-height: 1.5rem;
  text-indent: .5rem;
  white-space: nowrap;
  overflow: hidden;
  text-overflow: ellipsis;
}
.bar-acting { background: var(--primary); color: var(--primary-foreground) }
.bar-ended { background: var(--border) }
.bar-upcoming {
  background: var(--card);
  outline: 1px dashed var(--primary-text);
  outline-offset: -1px;
}
.bar-gap {
  background: light-dark(#fdf0d5, #4a3712);
  outline: 1px dashed light-dark(#9a6200, #e8b95a);
  outline-offset: -1px;
}

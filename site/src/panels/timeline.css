.timeline { display: flex; gap: 3px; margin: 0; padding: 10px; list-style: none; container-type: inline-size; }

li {
  flex: 1;
  min-width: 0;
  margin: 0;
  padding: 5px 0;
  border-radius: 7px;
  background: var(--raised);
  color: var(--dim);
  font-size: 0.8rem;
  text-align: center;
  transition: opacity 0.4s;
}

.event { display: flex; align-items: center; justify-content: center; gap: 2px; height: 20px; }
.hum { background: #1c4a63; color: var(--hum); }
.dawn { background: linear-gradient(#f3a9a0, var(--lamp)); color: #3a2420; }
.past { opacity: 0.35; }
[aria-current="time"] { outline: 2px solid #fff; font-weight: 700; }

@container (520px < width <= 820px) {
  .event :global(svg) { display: none; }
}

/* The narrowest strip keeps its icons and the whole hours, and leaves the rest to screen readers. */
@container (width <= 520px) {
  li { position: relative; margin-top: 12px; }
  li:not(.hour) .time, .event span { position: absolute; width: 1px; overflow: hidden; opacity: 0; }
  .hour .time { position: absolute; bottom: calc(100% + 2px); left: 50%; translate: -50%; font-size: 0.75rem; color: var(--dim); }
}

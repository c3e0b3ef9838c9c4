ol { margin: 0; padding: 0; list-style: none }
li { position: relative; margin: 0; padding: 0 0 1.25rem 2.25rem }
li:last-child { padding-bottom: 0 }
p { margin: 0; font-size: 0.875rem }

/* A length of pipe joins a visit to the next, unless that's a new call. */
li:has(+ .follows-on)::before {
  content: "";
  position: absolute;
  inset: 0.7rem auto -0.7rem 0.4rem;
  width: 0.45rem;
  background: linear-gradient(to right, var(--copper), var(--copper-shine), var(--copper) 70%);
}
li::after {
  content: "";
  position: absolute;
  inset: 0.05rem auto auto 0;
  width: 1.25rem;
  height: 1.25rem;
  border-radius: 50%;
  background: var(--outcome);
  outline: 2px solid var(--popover);
}

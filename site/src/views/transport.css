.transport {
  position: sticky;
  bottom: 0;
  z-index: 5;
  display: flex;
  align-items: center;
  gap: 0.5rem;
  padding: 0.5rem 1rem 0.5rem 0.5rem;
  border-radius: 14px 14px 0 0;
  background: #12302a;
  color: #f5f1e8;
  box-shadow: 0 0 20px #0004;
}

.replay { border: 0; background: #f3c969; color: #12302a; font-weight: 650 }
.replay:hover { background: #f8d98d }
.ghost { color: inherit }
.ghost:hover { background: #fff2 }
button :global(svg) { color: inherit }
:focus-visible { outline-color: #f3c969 }
input { --primary: #f3c969; --ring: #f3c969; flex: 1; min-width: 0; accent-color: #f3c969 }
.so-far { min-width: 9.5em; color: #b9cdc5; text-align: end; white-space: nowrap }
.now { min-width: 4.8em; font-size: 1.05rem; text-align: end; white-space: nowrap }

/* This cancels the scroll padding of the page, which would count these as out of sight. */
.transport > * { scroll-margin-block: 4.5rem -4.5rem }

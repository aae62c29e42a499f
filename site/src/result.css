header { display: flex; flex-wrap: nowrap; align-items: center; justify-content: start; gap: 1rem; font-size: 1.7rem }
header p { margin: 0; color: var(--pale); font-size: 0.9rem; overflow-wrap: anywhere }
header h2 { margin: 0 }
footer { display: flex; flex-wrap: wrap; justify-content: end; gap: 0.5rem }
b { display: inline-block; width: 4rem }
small { display: inline-block; color: var(--pale); white-space: normal }

@media (max-width: 699px) {
  small { display: block }
}

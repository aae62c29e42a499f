header { display: flex; align-items: center; justify-content: start; gap: 1rem; font-size: 1.7rem }
header p { margin: 0; color: var(--pale); font-size: 0.9rem }
header h2 { margin: 0 }
footer { display: flex; flex-wrap: wrap; justify-content: end; gap: 0.5rem }

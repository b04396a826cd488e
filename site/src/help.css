.help { width: min(42rem, 100vw - 1.5rem); max-width: none; background: var(--slab); color: var(--cream) }
.help header { display: flex; align-items: center; justify-content: space-between; gap: 1rem }
.help h2 { margin: 0; font-size: 1.5rem }
.help :global(dl.shortcuts) { display: grid; grid-template-columns: 1fr 1fr; gap: 0 2rem }

.rules { display: grid; grid-template-columns: min-content 1fr; gap: 0.7rem 1rem }
.rules dt { font-weight: 700; color: var(--ember) }
.rules dd { margin: 0 }

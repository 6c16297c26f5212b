.dearer { --figure: var(--dear) }
[aria-pressed=true] { border-radius: inherit; box-shadow: inset 0 0 0 3px var(--primary) }

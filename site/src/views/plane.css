.plane { position: relative; overflow: hidden; border-radius: 0.9rem; background: var(--night) }

svg { display: block; width: 100%; user-select: none }

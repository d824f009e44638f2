.sides { display: flex; justify-content: space-between; gap: 1rem }
.sides strong { color: var(--primary-text); font: 700 1.6rem var(--font-heading) }
.sides p:last-child { text-align: end }
.sides p:last-child strong { color: var(--reserve) }
.tug { height: 0.7rem; overflow: hidden; border-radius: 1rem; background: var(--reserve) }
.tug div { height: 100%; border-right: 3px solid var(--card); background: var(--primary); transition: width 0.4s }

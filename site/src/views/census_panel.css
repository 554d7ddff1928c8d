.discriminant { display: flex; white-space: nowrap; align-items: center; gap: 0.5rem; font-size: 1.2rem; font-weight: 400 }
.discriminant input { width: 100%; font: inherit; text-align: center }

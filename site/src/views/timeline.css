.timeline { padding: 10px 16px }

header { display: flex; align-items: center; gap: 14px }

.transport { display: flex; gap: 2px }
.play { border-radius: 50%; background: var(--foreground); color: var(--sheet) }

.now { font: 700 1.5rem var(--labels); letter-spacing: -0.04em }
.headline { flex: 1; min-width: 0; overflow: hidden; text-overflow: ellipsis; white-space: nowrap }

input { width: 100% }

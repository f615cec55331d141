.verdict { display: flex; gap: 1rem; align-items: start }
.verdict h2 { font: 700 1.5rem / 1.2 var(--font-heading) }

.emblem { flex: none; display: grid; place-items: center; width: 3.5rem; height: 3.5rem; border-radius: 50% }
.emblem :global(svg) { width: 1.75rem; height: 1.75rem }
.primary-tone .emblem { color: var(--primary-text); background: var(--selected) }
.warning-tone .emblem { color: var(--warning); background: var(--warning-soft) }
.success-tone .emblem { color: var(--success); background: var(--success-soft) }

.own { color: var(--own) }
.middle { color: var(--middle) }

@media (width < 40rem) {
  .emblem { display: none }
  dt + dd { font-size: 1.3rem }
}

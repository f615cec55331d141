.dates { display: grid; grid-template-columns: repeat(auto-fit, minmax(8.5rem, 1fr)); gap: 0.75rem; max-width: 26rem }
.own { color: var(--own) }
.middle { color: var(--middle) }

@media (width < 40rem) {
  dt + dd { font-size: 1.3rem }
}

.project { overflow-wrap: anywhere }
.result { display: grid; gap: 0.25rem }
.result p { margin: 0 }
.finding { font: 700 1.5rem / 1.2 var(--font-heading) }
.expected { color: var(--middle) }
.used { color: var(--own) }

@media (width < 40rem) {
  dt + dd { font-size: 1.3rem }
}

.calendar { display: grid; grid-template-columns: repeat(7, minmax(0, 1fr)); gap: 0.25rem }
.weekday { font-size: 0.75rem; text-align: center; color: var(--muted-foreground) }

.day {
  display: grid;
  padding: 0.25rem 0.35rem 0.5rem;
  border: 1px solid transparent;
  border-radius: 0.375rem;
  background: var(--selected);
}
.day small { display: flex; justify-content: space-between; height: 1.2rem; font-size: 0.7rem; color: var(--muted-foreground) }
.day span { color: var(--primary-text) }
.day b { font-size: 1.1rem; text-align: center; overflow-wrap: anywhere }
.unknown { border: 1px dashed var(--border); background: none; color: var(--muted-foreground) }
.day:has([role=img]) { border: 1px solid var(--own) }

.calendar { display: grid; grid-template-columns: repeat(7, minmax(0, 1fr)); gap: 0.25rem }
.weekday { font-size: 0.75rem; text-align: center; color: var(--muted-foreground) }

/* Each day fills from the bottom, by its share of the month's highest. */
.day {
  display: grid;
  padding: 0.25rem 0.35rem 0.5rem;
  border: 1px solid var(--border);
  border-radius: 0.375rem;
  background: linear-gradient(color-mix(in oklab, var(--own) 20%, transparent) 0 0) bottom no-repeat;
}
.day small { display: flex; justify-content: space-between; height: 1.2rem; font-size: 0.7rem; color: var(--muted-foreground) }
.day span { color: var(--primary-text) }
.day b { font-size: 1.1rem; text-align: center; overflow-wrap: anywhere }
.unknown { border-style: dashed; color: var(--muted-foreground) }

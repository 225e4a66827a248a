.week { display: grid; grid-template-columns: repeat(7, minmax(0, 1fr)); gap: 2px; padding-block: 0.25rem }
.day {
  display: grid;
  justify-items: center;
  padding-block: 0.2rem;
  border-radius: 0.375rem;
  line-height: 1.25;
  color: var(--muted-foreground);
  background: var(--muted);
}
.day small { font-size: 0.7rem; font-weight: 400; color: inherit }
.one { font-weight: 650; color: var(--success); background: var(--success-soft) }
.several { font-weight: 650; color: var(--primary-foreground); background: var(--primary) }

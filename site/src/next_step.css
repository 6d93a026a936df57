.next-step {
  --accent-color: var(--primary);
  display: flex; flex-wrap: wrap; align-items: center; gap: 1rem 2rem;
  border-color: color-mix(in srgb, var(--accent-color) 35%, transparent);
  background: color-mix(in srgb, var(--accent-color) 6%, var(--card));
}
.is-ready, .is-closed { --accent-color: var(--proof) }
.is-came_back, .is-proof_voided { --accent-color: var(--trouble) }
.is-canceled { --accent-color: var(--muted-foreground) }

.words { display: grid; flex: 1 1 18rem; gap: .25rem }
.words p, .words h2 { margin: 0 }

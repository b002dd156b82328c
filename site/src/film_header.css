.film-header { align-items: end; border-bottom: 1px solid var(--border) }
hgroup { padding-bottom: 0.75rem }
h1 { overflow-wrap: anywhere }
nav { display: flex; gap: 1.25rem; margin-inline-start: auto }

nav a {
  padding-block: 0.6rem;
  margin-bottom: -1px;
  border-bottom: 2px solid transparent;
  color: var(--muted-foreground);
  font-weight: 500;
  text-decoration: none;
  white-space: nowrap;
}

nav a:hover, nav a[aria-current] { color: var(--foreground) }
nav a[aria-current] { border-color: var(--primary) }

@media (width < 40rem) { nav { width: 100% } }
@media print { nav, hgroup p { display: none } }

.films {
  display: grid;
  grid-template-columns: repeat(auto-fill, minmax(min(100%, 20rem), 1fr));
  gap: 1rem;
  padding: 0;
  list-style: none;
}

.film { position: relative }
.film h2 { flex: 1; font-size: 1.3rem; overflow-wrap: anywhere }
.film h2 a { color: inherit; text-decoration: none }

/* The title's link covers the whole card. */
.film h2 a::after { content: ""; position: absolute; inset: 0 }
.film:hover, .invitation { border-color: var(--primary) }

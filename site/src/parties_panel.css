.parties {
  display: grid;
  gap: 1rem;
  grid-template-columns: repeat(auto-fill, minmax(min(24rem, 100%), 1fr));
}
.party { align-content: start; --gap: .75rem }
.party h2 { font-size: 1.2rem; overflow-wrap: anywhere }

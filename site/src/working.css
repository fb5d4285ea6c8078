.working {
  display: grid;
  grid-template-columns: repeat(auto-fit, minmax(min(20rem, 100%), 1fr));
  align-items: center;
  gap: 1rem 2.5rem;
}

.ledger :global(tbody tr:last-child) { font-weight: 700; }

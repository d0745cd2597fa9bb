.machine {
  container-type: inline-size;
  display: flex;
  flex-direction: column;
  gap: 0.75rem;
  margin: 0;
  padding: 0;
}

.stock { display: grid; grid-template-columns: minmax(0, 1fr); gap: 1rem 1.5rem }
.pair { display: grid; grid-template-columns: minmax(0, 1fr); gap: 0.75rem }

@container (min-width: 46rem) {
  .stock { grid-template-columns: minmax(0, 1fr) 12rem }
  .pair { grid-template-columns: minmax(0, 1.1fr) minmax(0, 1fr) }
}

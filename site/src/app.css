.top-bar {
  display: flex;
  flex-wrap: wrap;
  align-items: center;
  gap: 0.125rem 1.25rem;
  padding: 0.75rem 1.25rem;
  border-bottom: 4px solid;
  border-image: linear-gradient(90deg, #c24ba4 25%, #e0703a 0 50%, #35a06c 0 75%, #3f7fd6 0) 1;
  background: #12302a;
  color: #f5f1e8;
}

h1 { display: flex; align-items: center; gap: 0.5rem; margin: 0; font-size: 1.15rem }
.top-bar p { margin: 0; color: #b9cdc5 }

main {
  display: grid;
  grid-template-columns: minmax(0, 1fr);
  align-items: start;
  gap: 0.75rem 1rem;
  max-width: 105rem;
  margin: 0 auto;
  padding: 0.75rem 0.5rem 1.5rem;
}

.results { display: grid; grid-template-columns: minmax(0, 1fr); gap: 0.75rem }

@media (min-width: 62rem) {
  main { grid-template-columns: 23.5rem minmax(0, 1fr); padding: 1rem 1.25rem }
}

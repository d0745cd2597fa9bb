.input { width: 7rem }
input { min-width: 0; font-size: 1.1rem; font-weight: 650 }

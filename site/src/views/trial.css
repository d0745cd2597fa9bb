.input { width: 7rem; padding-left: 0.6rem }
input { min-width: 0; font-size: 1.1rem; font-weight: 650 }

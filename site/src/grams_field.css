input { width: 100%; min-width: 0; font-size: 1rem }

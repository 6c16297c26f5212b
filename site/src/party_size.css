.party-size { display: flex; align-items: center; gap: 0.4rem }
input { width: 3.75rem; font-size: 1.1rem; font-weight: 700; text-align: center }

.step input { width: 5rem; flex: none }

.filters { display: flex; flex-wrap: wrap; gap: .5rem }
.filters input { flex: 1 1 18rem; width: auto }

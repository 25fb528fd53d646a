.holder-count { flex: none; white-space: nowrap }
.holders { width: 52rem }
.holders header { display: flex; align-items: start; justify-content: space-between; gap: 1rem }
.holders header button { flex: none }

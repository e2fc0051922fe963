.title { flex: 1 1 190px; }
.title input { font-weight: 700; }
.count { width: 72px; }

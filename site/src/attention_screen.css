.repair { font-weight: 600 }
.worst { display: flex; align-items: center; gap: 0.6rem; text-align: start }

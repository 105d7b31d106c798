.modal { width: 40rem }
header { display: flex; flex-wrap: nowrap; align-items: start; justify-content: space-between; gap: 1rem }
h2 { overflow-wrap: anywhere }

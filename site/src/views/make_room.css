li { flex-wrap: wrap; row-gap: 0.4rem }
.about { flex: 1 1 14rem }
.choice { display: flex; flex: none; align-items: end; gap: 0.5rem }
input { width: 5.5rem }

/* The field stays put while the number on the button changes. */
button { min-width: 8.5rem }
.note { flex-basis: 100%; margin: 0; white-space: normal; font-size: 0.93em }

.seven-days { display: block }
.danger { color: var(--destructive); font-weight: 600 }
.unit { white-space: nowrap }

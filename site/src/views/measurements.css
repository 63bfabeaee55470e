.total { margin: 0 }
.leg { display: grid; grid-template-columns: minmax(0, 1fr) 2.25rem 2.25rem; align-items: start; gap: 0.25rem }
.leg > button { margin-top: 1.6rem }

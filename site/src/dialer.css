.dialer { display: grid; gap: 0.75rem; overflow-wrap: anywhere }
.dialer p { margin: 0 }
.number { display: flex; align-items: center; gap: 0.625rem; font-size: 1.375rem; font-weight: 650 }

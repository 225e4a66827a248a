.detail { display: grid; grid-template-columns: minmax(0, 1fr); gap: 0.625rem; overflow-wrap: anywhere }
.detail h2, .detail p { margin: 0 }
.value { max-width: 28rem; font-size: 1.125rem }
.trust { font-size: 0.85rem }
.changed { display: flex; flex-wrap: wrap; align-items: center; justify-content: space-between; gap: 0.5rem }

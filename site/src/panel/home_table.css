.home-table { max-height: max(15rem, 100dvh - 28rem) }
.address { display: flex; align-items: center; gap: 0.4rem; min-height: 0; padding: 0; white-space: nowrap }
.address:hover { text-decoration: underline }
.address[aria-pressed="true"] { font-weight: 700 }

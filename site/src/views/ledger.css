.accounts { display: grid; grid-template-columns: repeat(auto-fill, minmax(min(25rem, 100%), 1fr)); align-items: start; gap: 1.25rem 2.5rem }
.account { display: grid; gap: .35rem }
.account p { display: flex; justify-content: space-between; gap: 1rem; margin: 0; font-size: .875rem; overflow-wrap: anywhere }
.account p span { white-space: nowrap }

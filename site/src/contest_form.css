.dilutions { display: flex; flex-wrap: wrap; justify-content: space-evenly; gap: 1rem; margin: 0; padding: 1.25rem; border-radius: var(--radius); background: var(--wash) }
.dilutions li { display: grid; justify-items: center; margin: 0; --vial-width: 2.25rem }
.dilutions b { margin-top: 0.5rem }
form { max-width: none }

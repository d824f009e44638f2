.details { display: grid; grid-template-columns: 10rem minmax(0, 1fr); gap: 1rem }
.details input { width: 100% }
.other-day { max-width: none }

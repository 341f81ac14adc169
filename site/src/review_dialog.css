.review { width: 40rem }
h2:focus { outline: none }

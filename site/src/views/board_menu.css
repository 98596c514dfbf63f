span { display: contents }
.items { display: grid; outline: none }

.buttons { display: grid; gap: 0.5rem }
.buttons:empty { display: none }
@media print { .buttons { display: none } }

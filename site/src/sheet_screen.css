h1 { overflow-wrap: anywhere }
aside { --gap: 1.25rem }
.progress { display: grid; justify-items: start; gap: 0.375rem }
@media print { .screen-only { display: none } }

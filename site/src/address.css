/* A long address wraps, even in a table, since two may differ only at the end. */
.address { display: block; font-weight: 400; white-space: normal; overflow-wrap: anywhere }
td .address { width: max-content; max-width: 16rem }

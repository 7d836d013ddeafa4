.share { display: grid; gap: 0.25rem; width: 6rem; font-weight: 500; text-align: end }
.share progress { width: 100% }

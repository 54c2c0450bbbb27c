g text.noise { font-size: 40px }
.debris { animation: burst 0.6s cubic-bezier(0.1, 0.9, 0.3, 1) }

@keyframes burst { from { scale: 0.1 } }

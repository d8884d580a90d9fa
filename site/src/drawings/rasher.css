.shadow { fill: #5a3a1a; opacity: 0.3; filter: blur(2px) }
.meat { fill: #b8402f }
.rind { fill: #7f271b }
.blush { fill: #d9735c }
.fat { fill: #fdebd6 }

@media (prefers-reduced-motion: no-preference) {
  .rasher > * { animation: land 0.16s ease-out }
}

@keyframes land { from { opacity: 0; translate: 0 -18px } }

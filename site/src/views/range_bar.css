.range {
  --tone: light-dark(#7d7268, #a99f94);
  position: relative;
  height: 2.1rem;
  background:
    linear-gradient(var(--input), var(--input)) 50% / 1px 100% no-repeat,
    linear-gradient(var(--border), var(--border)) 25% / 1px 100% no-repeat,
    linear-gradient(var(--border), var(--border)) 75% / 1px 100% no-repeat;
  print-color-adjust: exact;
}

.helps { --tone: var(--success-mark) }
.hinders { --tone: light-dark(#cf3b26, #f07a66) }
.span, .dot { position: absolute; top: 50%; height: 0.75rem; border-radius: 1rem; transition: left 0.45s, right 0.45s }
.span { translate: 0 -50%; background: color-mix(in srgb, var(--tone) 32%, transparent) }
.dot { width: 0.75rem; translate: -50% -50%; background: var(--tone) }

.axis { display: grid; grid-template-columns: 1fr auto 1fr; color: var(--muted-foreground); font-size: 0.8rem; font-weight: 400 }
.axis span:first-child { text-align: start }
.axis span:last-child { text-align: end }

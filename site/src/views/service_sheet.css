.panel { gap: 0.75rem; border: 0; break-inside: avoid; print-color-adjust: exact }
h1 { padding-bottom: 0.3rem; border-bottom: 2px solid; font-size: 1.6rem; overflow-wrap: anywhere }

@media screen {
  .service-sheet { display: none }
}

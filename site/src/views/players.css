.players { display: grid; grid-template-columns: repeat(auto-fit, minmax(min(16.5rem, 100%), 1fr)); gap: 0.75rem }
.picker { display: grid; gap: 0.3rem }

@media print {
  .picker { display: none }
}

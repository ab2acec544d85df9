.save-copy { align-self: center; margin-inline: -0.75rem }
.refusal { flex-basis: 100%; outline: none }

@media print {
  .save-copy { display: none }
}

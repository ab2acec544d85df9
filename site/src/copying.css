.save-copy { align-self: center; margin-inline: -0.75rem }

@media print {
  .save-copy { display: none }
}

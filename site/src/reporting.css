/* The slider stays under the finger while the words below it change. */
p { min-height: 4lh }
footer { display: flex; gap: 0.5rem; justify-content: end }

@media (max-width: 500px) {
  p { min-height: 6lh }
}

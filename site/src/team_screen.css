li { align-items: center; column-gap: 0.75rem }

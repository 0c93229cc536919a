main { min-height: 100dvh }

.scene { position: relative; height: clamp(330px, 100dvh - 290px, 860px); container-type: inline-size }

/* A toast may have a link in it. */
.toasts { overflow-wrap: anywhere }

/* A phone on its side has the picture on the left, and the keys on the right. */
@media (height < 31rem) and (width > 38rem) {
  main { display: grid; grid-template-columns: 1fr 1fr; align-items: center }
  .scene { position: sticky; top: 0; align-self: start; height: 100dvh }
}

@media (forced-colors: active) {
  .toasts :global([data-kind="warning"]) { border: 3px dashed }
  .toasts :global([data-kind="error"]) { border: 4px double; font-weight: 700 }
}

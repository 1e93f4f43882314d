@import "stet/look";

@palette { color: #ffb85c; gray: cool }

/* It's always night here, so the page has no light theme. */
:root:has(.dark), .dark {
  --background: #080f1f;
  --card: #111c33;
  --popover: #16233f;
  --secondary: #1d2c4a;
  --muted: #1d2c4a;
  --accent: #24375c;
  --chosen: #19304f;
  --soft-foreground: #c4d3ea;
  --muted-foreground: #9db0cf;
  --border: #24344f;
  --strong-border: #45597d;
  --ice: #8cdcf5;
  --primary: #ffc773;
  --primary-foreground: #231400;
  --radius: 10px;
  --font-heading: "Iowan Old Style", "Palatino Linotype", Palatino, Georgia, serif;
}

h2 { margin: 0 0 0.5rem; font-size: 1.2rem; }

/* clearing.stet sets how far down a notice goes. On a laptop a toast is over the picture. */
.toasts { --toasts-inset: var(--notice-top, 9rem) 50% auto auto; }
#notices { top: var(--notice-top, 9rem); bottom: auto; }

/* A toast can hold a try's name, which shows as it was typed. */
.toast { overflow: clip; white-space: pre-wrap; overflow-wrap: anywhere; }

@media (max-width: 1000px) {
  .toasts { --toasts-inset: var(--notice-top, 9rem) auto auto 1rem; }
}

html { scroll-padding: 1.5rem; }

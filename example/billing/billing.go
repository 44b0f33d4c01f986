// Package billing forgets a status and a way to pay.
package billing

import "example.com/shop/order"

func Due(status order.Status, cents int) int {
	if status == order.Pending {
		return cents
	}

	switch status {
	case order.Paid:
		cents = 0
	case order.Cancelled:
		cents /= 10
	}
	return cents
}

func Fee(payment order.Payment) int {
	switch payment.(type) {
	case order.Card:
		return 30
	default:
		return 0
	}
}

package order

type Status int

const (
	Pending Status = iota
	Paid
	Canceled
	Refunded // This one is new.

	Cancelled = Canceled
)

type Payment interface{ payment() }

type Card struct{ Number string }
type Voucher struct{ Code string }

func (Card) payment()     {}
func (*Voucher) payment() {}

func (s Status) IsFinal() bool {
	switch s {
	case Canceled, Refunded:
		return true
	default:
		return false
	}
}
